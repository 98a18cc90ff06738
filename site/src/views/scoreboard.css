.scoreboard {
  display: grid;
  grid-area: scores;
  grid-template-columns: 1fr auto 1fr;
  align-items: center;
  gap: clamp(0.4rem, 1.5vw, 1.25rem);
  line-height: 1.2;
}

.score {
  display: grid;
  grid-template: "points who" auto "points perks" auto "points account" auto / auto 1fr;
  align-items: center;
  column-gap: 0.6rem;
}

.score.coral {
  grid-template: "who points" auto "perks points" auto "account points" auto / 1fr auto;
  text-align: right;
}

.who { grid-area: who; color: var(--shade); }
.who small { color: inherit; font-size: 0.75rem; font-weight: 400; }
.perks { grid-area: perks; color: var(--shade); font-size: 0.75rem; font-weight: 700; white-space: nowrap; }
.account { grid-area: account; font-size: 0.75rem; white-space: nowrap; }

.points {
  display: grid;
  grid-area: points;
  place-items: center;
  width: 2em;
  height: 2em;
  border-radius: 50%;
  color: white;
  background: var(--strong);
  font-size: 1.5rem;
}

.round { display: grid; font-size: 0.7rem; line-height: 1.05; text-align: center; }
.round b { font-size: 1.3rem; }

@media (max-width: 60rem) {
  .score { grid-template: "points who" auto "points perks" auto "account account" auto / auto 1fr; row-gap: 0.15rem; }
  .score.coral { grid-template: "who points" auto "perks points" auto "account account" auto / 1fr auto; }
  .points { font-size: 1.1rem; }
  .account { font-size: min(0.7rem, 2.8vw); }
}

@media (max-width: 30rem) {
  .score { grid-template-areas: "points who" "perks perks" "account account"; }
  .score.coral { grid-template-areas: "who points" "perks perks" "account account"; }
  .perks { font-size: min(0.75rem, 3.4vw); }
}
