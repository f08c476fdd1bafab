@media screen {
  .papers {
    display: grid;
    grid-template-columns: repeat(auto-fill, minmax(min(24rem, 100%), 1fr));
    gap: 1.2rem;
    margin-top: 1.1rem;
    padding: 1.2rem;
    border: var(--line);
    border-radius: 1rem;
    background: var(--grass);
  }
}
