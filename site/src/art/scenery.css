.rain { animation: fall 0.7s linear infinite }
.drift { animation: drift 2.2s ease-in-out infinite alternate }
.drift + .drift { animation-delay: -1.1s }

@keyframes fall {
  to { translate: -45px 146px }
}

@keyframes drift {
  to { translate: 0 -7px; opacity: 0.7 }
}
