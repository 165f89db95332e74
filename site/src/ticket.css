.tickets { display: flex; flex-wrap: wrap; gap: 0.5rem; margin: 0; padding: 0; list-style: none }

.ticket {
  --stub: 1.9rem;
  display: flex;
  flex: 1 1 0;
  min-width: fit-content;
  max-width: 15rem;
  margin: 0;
  border-radius: 0.4rem;
  background: var(--paper);
  color: var(--ink);

  /* These punch a notch at each end of the perforation. */
  mask:
    radial-gradient(circle at var(--stub) 0, #0000 5px, #000 5.5px) top / 100% 51% no-repeat,
    radial-gradient(circle at var(--stub) 100%, #0000 5px, #000 5.5px) bottom / 100% 51% no-repeat;
}

.walk-in { background: var(--paper-plain) }
.walk-in .owner { font-style: italic }
.gold { background: var(--paper-gold) }

.stub {
  display: grid;
  flex: 0 0 calc(var(--stub) + 1px);
  place-items: center;
  border-right: 2px dotted #0004;
  font: 700 0.85rem var(--font-ticket);
}

.face { display: grid; flex: 1; place-content: center start; justify-items: start; min-width: 4.5rem; padding: 0.5rem 0.6rem }
.word { font: 700 1rem / 1.4 var(--font-ticket) }
.owner, .reading { font-size: 0.8rem; line-height: 1.35 }
.owner { max-width: 10rem }
.reading { margin-top: 0.2rem; padding: 0.05rem 0.35rem; border-radius: 0.25rem; background: #fff9 }

/* On a phone, a queue reads from top to bottom, so that its middle is plain to see. */
@media (max-width: 36rem) {
  .tickets { flex-direction: column; gap: 0.3rem }
  .ticket { flex: none; min-width: 0; max-width: none }
  .face { display: flex; flex-wrap: wrap; align-items: baseline; gap: 0 0.5rem }
  .word { margin-right: auto }
}
