.map { width: 100%; height: auto; border-radius: var(--radius); background: light-dark(#eef4fa, #0e1b29) }
.dot { fill: light-dark(#a9bccf, #3d556d) }
.pin { fill: var(--mine); stroke: var(--mine); stroke-opacity: .3; stroke-width: 7 }
.pin.shared { fill: var(--shared); stroke: var(--shared) }
