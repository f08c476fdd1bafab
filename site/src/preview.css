.preview {
  position: sticky;
  top: 1rem;
  display: grid;
  gap: 1.25rem;
  padding: 5rem 1.25rem 1.25rem;
  overflow: hidden;
  border: var(--line);
  border-radius: 1rem;
  color: white;
  background: repeating-linear-gradient(100deg, var(--grass) 0 3rem, #18603a 3rem 6rem);
}

.lanyard { position: relative; width: 100%; margin-inline: auto }
.lanyard.format-pocket { width: 62% }

/* These are the two sides of the strap, which meet at the hole. */
.lanyard::before, .lanyard::after {
  content: "";
  position: absolute;
  z-index: 1;
  bottom: 91%;
  left: calc(50% - 0.35rem);
  width: 0.7rem;
  height: 10rem;
  border-radius: 0.35rem;
  background: var(--sun);
  transform-origin: bottom;
  rotate: -16deg;
}

.lanyard::before { rotate: 16deg; background: #dba800 }

.chooser { display: flex; align-items: center; justify-content: space-between; gap: 0.75rem }
.chooser p { display: grid; margin: 0; text-align: center }

@media (width < 960px) {
  .preview { position: static; order: -1; padding: 2.5rem max(1rem, 50% - 13rem) 1rem }
}
