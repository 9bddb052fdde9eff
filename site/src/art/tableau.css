.stage {
  display: block;
  width: 100%;
  max-height: 50vh;
}

.heave { animation: heave 1.6s ease-in-out infinite alternate }
.bob { animation: bolt 1.8s ease-in-out infinite alternate }
.flung { animation: fling 1.4s cubic-bezier(0.2, 0.7, 0.3, 1) }
.bolt { animation: bolt 0.25s ease-out infinite alternate }

@keyframes heave {
  from { translate: -16px 0 }
  to { translate: 16px 0 }
}

@keyframes fling {
  from { translate: -60px 200px }
}

@keyframes bolt {
  to { translate: 6px -16px }
}
