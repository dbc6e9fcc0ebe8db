.welcome {
  display: grid;
  grid-template-columns: repeat(auto-fit, minmax(min(100%, 19rem), 1fr));
  gap: 2rem 3rem;
  align-content: center;
  align-items: center;
  min-height: 80vh;
}
h1 { font-size: 2.4rem; line-height: 1.1 }
.grove { display: flex; align-items: end; color: var(--primary-text) }
.cedar { display: block; width: 1em; height: 1em; stroke-width: 1; fill: var(--measured-fill) }
