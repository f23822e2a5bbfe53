.track { position: relative; height: .8rem; border-radius: .2rem; background: var(--muted) }
.bar { position: absolute; inset-block: 0; min-width: 3px; border-radius: .2rem; background: var(--mine); print-color-adjust: exact }

/* It's taller too, so that it doesn't rely on color. */
.bar.shared { inset-block: -3px; background: var(--shared) }

.axis { position: relative; height: 1.1rem; color: var(--muted-foreground); font-size: .72rem }
.axis span { position: absolute; padding-left: .25rem; border-left: 1px solid var(--border) }
