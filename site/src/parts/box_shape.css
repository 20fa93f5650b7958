.shape {
  display: flex;
  flex-wrap: wrap;
  align-items: start;
  justify-content: space-between;
  gap: 1rem;
  margin-top: 0.5rem;
  padding: 1.1rem;
}

fieldset { gap: 0.3rem; }
.row { gap: 0.4rem 1rem; }
