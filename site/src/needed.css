.picture { position: relative; display: flex }

/* It's all border, so that it shows in high contrast too. */
.mark {
  position: absolute;
  inset-block-start: -0.2rem;
  inset-inline-end: -0.35rem;
  border: 0.33rem solid var(--primary);
  border-radius: 50%;
  box-shadow: 0 0 0 2px var(--background);
}
