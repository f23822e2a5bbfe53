.welcome { display: grid; min-height: 100dvh; grid-template-columns: repeat(auto-fit, minmax(min(26rem, 100%), 1fr)) }
.pitch { display: grid; align-content: center; gap: 2rem; padding: clamp(1.5rem, 6vw, 5rem); color: #cfe0f1; background: linear-gradient(160deg, #0a1c30, #14416b) }
.pitch h1 { color: white; font-size: clamp(1.5rem, 2.8vw, 2.4rem); line-height: 1.2 }
.wordmark { display: flex; align-items: center; gap: .5rem; color: white; font-size: 1.2rem; font-weight: 600 }

/* Two spans of months, and the part that they share. */
.motif { display: grid; gap: .4rem; font-size: .8rem; white-space: nowrap }
.motif span { padding: .35rem .7rem; border-radius: .35rem }
.motif span:nth-child(1) { width: 72%; color: white; background: #2b6cab }
.motif span:nth-child(2) { margin-inline-start: 24%; border: 1px dashed #8fb0cf; text-align: end }
.motif span:nth-child(3) { margin-inline: 24% 28%; color: #2b1a00; background: #f5b041; text-align: center }

.sign-in { width: min(24rem, 100% - 2rem); margin: 1.5rem auto; align-self: center }
.sign-in-again { width: 28rem; border: 0; background: none; box-shadow: none }
.sign-in-again[open] { display: grid }
.sign-in-again > .row { order: -1 }
.sign-in-again::backdrop { background: var(--background) }
