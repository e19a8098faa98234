.moved-lines { display: flex; flex-wrap: wrap; gap: 0 0.4rem; margin: 0; padding: 0.6rem clamp(1rem, 1.8vw, 2rem); border-radius: 0 }

/* However many lines there are, the advice and the what-if stay on the screen. */
.moves { max-height: 35dvh; margin: 0; overflow-y: auto; overflow-wrap: anywhere }
