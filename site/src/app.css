.masthead { display: flex; flex-wrap: wrap; align-items: center; justify-content: space-between; gap: 0.5rem 1rem; }
h1 { display: flex; align-items: center; gap: 0.6rem; font-size: 1.5rem; }
footer { margin-top: 1rem; font-size: 0.85rem; text-align: center; }
