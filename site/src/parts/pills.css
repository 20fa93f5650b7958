/* Whatever holds a tablet sets its size with --pill, and a bottle's with --vial. */
.pill {
  --size: var(--pill, 1.1rem);
  --length: 1;
  --corner: 50%;
  display: inline-block;
  flex: none;
  width: calc(var(--size) * var(--length));
  height: var(--size);
  border: 1px solid color-mix(in oklab, var(--tint), black 38%);
  border-radius: var(--corner);
  background:
    linear-gradient(#0003, #0003) center / 1px 60% no-repeat,
    radial-gradient(circle at 30% 25%, #fff9, transparent 55%),
    var(--tint);
  box-shadow: inset 0 calc(var(--size) * -0.1) 0 #0002, 0 1px 1px #0003;
  print-color-adjust: exact;
  forced-color-adjust: none;
}

.oval { --length: 1.5; }
.square { --corner: 24%; }

.capsule {
  --length: 1.9;
  --corner: var(--size);
  background: linear-gradient(90deg, transparent 50%, #fffb 50%), var(--tint);
}

.half {
  width: calc(var(--size) * var(--length) * 0.55);
  border-radius: var(--size) 0 0 var(--size);
  background: var(--tint);
}

.white { --tint: #fbfaf5; }
.yellow { --tint: #f7d94c; }
.orange { --tint: #f79a3e; }
.pink { --tint: #f79cc0; }
.red { --tint: #de4a43; }
.purple { --tint: #a983e0; }
.blue { --tint: #4f9be8; }
.green { --tint: #62bf7f; }
.brown { --tint: #a9754a; }

.pills { display: contents; }
.faint .pill, .faint .many { opacity: 0.3; }
.many { display: inline-flex; align-items: center; gap: 2px; font-size: 0.8rem; font-weight: 700; }

.vial {
  --pill: 0.19em;
  display: inline-grid;
  flex: none;
  justify-items: center;
  align-content: start;
  width: 1em;
  font-size: var(--vial, 3rem);
  print-color-adjust: exact;
}

.cap {
  width: 1em;
  height: 0.26em;
  border: 1px solid #b9b4a8;
  border-radius: 0.07em;
  background: repeating-linear-gradient(90deg, #fff 0 0.06em, #dedad0 0.06em 0.09em);
  transition: transform 0.35s;
}

.open .cap { transform: translate(0.12em, -0.17em) rotate(16deg); }

.glass {
  display: flex;
  flex-wrap: wrap-reverse;
  place-content: flex-start center;
  width: 0.88em;
  height: 1.15em;
  padding: 0.05em 0.02em;
  overflow: hidden;
  border-radius: 0 0 0.14em 0.14em;
  background:
    linear-gradient(#8b8578, #8b8578) 50% 0.2em / 55% 0.04em no-repeat,
    linear-gradient(#fffdf6, #fffdf6) 0 0.1em / 100% 0.26em no-repeat,
    linear-gradient(90deg, #b9600d, #e89a35 30%, #d27a17 70%, #a8540a);
}
