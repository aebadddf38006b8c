.welcome {
  display: grid;
  grid-template-columns: repeat(auto-fit, minmax(min(20rem, 100%), 1fr));
  align-content: center;
  align-items: center;
  gap: 1.5rem 3rem;
  max-width: 60rem;
  min-height: 100dvh;
  margin-inline: auto;
  padding: 1.5rem;
}
.welcome > div { text-align: center }
.welcome :global(.pizza) { width: min(20rem, 40vw); margin-inline: auto }
h1 { margin-block: 0.75rem; font-size: clamp(1.625rem, 4vw, 2.25rem) }
p { color: var(--muted-foreground); font-size: 1.0625rem }
