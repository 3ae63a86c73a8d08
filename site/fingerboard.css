/* Each row is a string, and the first column is the open strings, behind the nut. */
.fingerboard {
  display: grid;
  grid-template-columns: repeat(8, minmax(0, 1fr));
  max-width: 34rem;
  margin-bottom: .75rem;
  padding-block: .4rem;
  border-radius: var(--radius);
  background: linear-gradient(to right, #7a3a16 12%, #e9dcc0 12% 13%, #261e1a 13%);
}

.fingerboard button {
  display: grid;
  place-items: center;
  height: 2.5rem;
  padding: 0;
  border-radius: 0;
  background: linear-gradient(#b9b2a6, #b9b2a6) center / 100% 1.5px no-repeat;
}

.fingerboard span {
  display: grid;
  place-items: center;
  width: 2rem;
  height: 2rem;
  border-radius: 50%;
  font-size: .8rem;
  color: #e9dcc0;
  background: #463a33;
}

.fingerboard .in-key span { font-weight: 600; color: #261e1a; background: #f6ecd4 }
.fingerboard button:hover span { color: #261e1a; background: #f0b95b }
