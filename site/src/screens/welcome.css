.welcome { --gap: 1.25rem; display: grid; gap: 2rem 3rem; align-items: center; padding-block: 2vw; }
h2 { font-size: clamp(1.9rem, 3.6vw, 2.9rem); line-height: 1.08; }
ol { display: grid; gap: 0.7rem; margin: 0; padding-left: 1.4rem; font-size: 1.08rem; }
li::marker { color: var(--primary-text); font-weight: 700; }
.row { --gap: 0.6rem; }
.bench p { text-align: center; }

@media (width >= 60rem) {
  .welcome { grid-template-columns: 26rem minmax(0, 1fr); }
}
