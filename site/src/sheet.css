.sheet {
  display: grid;
  grid-template:
    ". lane" auto
    "octaves paper" minmax(0, 1fr)
    ". ruler" auto
    / 2.6rem minmax(0, 1fr);
  padding: 0.6rem 1.5rem 0 0;
  user-select: none;
  -webkit-user-select: none;
}

.octaves { grid-area: octaves; position: relative; }

.octaves span {
  position: absolute;
  right: 0.6rem;
  translate: 0 -50%;
  color: var(--faint);
  font-size: 0.75rem;
}

.paper {
  grid-area: paper;
  position: relative;
  background: radial-gradient(ellipse at 50% 45%, #1c2140, #11142a 75%);
}

.lane { grid-area: lane; position: relative; height: 2.4rem; }
.flag { position: absolute; bottom: 0.3rem; translate: -50%; font-family: var(--serif); }
