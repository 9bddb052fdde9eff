.panorama {
  display: block;
  width: 100%;
  max-height: clamp(8rem, 22vh, 15rem);
}

text {
  fill: var(--ink);
  font: 700 16px var(--font-heading);
}

.flag { animation: hoist 0.6s ease-out }

@keyframes hoist {
  from { translate: 0 24px; opacity: 0 }
}
