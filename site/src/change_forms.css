.sound-fields {
  display: grid;
  grid-template-columns: repeat(auto-fit, minmax(7rem, 1fr));
  gap: 0.75rem;
}

.class-row { display: grid; grid-template-columns: 4rem 1fr auto; gap: 0.5rem }
.class-row input { width: 100% }
