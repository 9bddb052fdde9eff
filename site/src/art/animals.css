.portrait { display: block }

.ear, .tail {
  transform-box: fill-box;
  transform-origin: 90% 60%;
  animation: twitch 6s ease-in-out infinite;
}

.tail {
  transform-origin: 100% 0;
  animation-duration: 4.3s;
}

@keyframes twitch {
  0%, 80%, 100% { rotate: 0deg }
  86% { rotate: -7deg }
  93% { rotate: 4deg }
}
