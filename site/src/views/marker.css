.ring, .story { position: absolute; pointer-events: none }

.ring {
  aspect-ratio: 1;
  translate: -50% -50%;
  border: 2px solid #fff;
  border-radius: 50%;
  box-shadow: 0 0 0 1px rgb(60 30 40 / 0.4), 0 0 14px rgb(255 255 255 / 0.8);
}

.story {
  inset: auto 0 0.7rem;
  width: fit-content;
  max-width: 94%;
  margin: 0 auto;
  padding: 0.3rem 0.9rem;
  border-radius: 1rem;
  background: rgb(255 250 244 / 0.9);
  color: #3d2428;
  font-size: 0.85rem;
  text-align: center;
}

@media (max-width: 36rem) {
  .story { bottom: 0.4rem; padding: 0.2rem 0.6rem; font-size: 0.72rem; line-height: 1.25 }
}
