.piles {
  position: absolute;
  inset: auto 0 0;
  display: grid;
  grid-template-columns: repeat(7, minmax(0, 1fr));
  place-items: center;
  height: 42px;
  margin: 0;
  padding: 0;
  list-style: none;
  pointer-events: none;
}

li { padding: 0.2rem 0.7rem; border-radius: 1rem; background: rgb(255 250 244 / 0.9); color: #3d2428; font-size: 0.85rem }
.largest { background: #462c2a; color: #fff6ea }

@media (max-width: 36rem) {
  li { display: grid; justify-items: center; min-width: 84%; padding: 0.15rem 0; border-radius: 0.7rem; font-size: 0.7rem; line-height: 1.2 }
}
