.board {
  display: grid;
  grid-template-columns: repeat(10, minmax(0, 1fr));
  gap: 3px 0;
  max-height: 16rem;
  overflow-y: auto;
  border-radius: 6px;
}

/* The gradients draw a long mark for each centimetre, and a short one for each half. */
.board button {
  position: relative;
  display: block;
  height: 2.4rem;
  min-height: 0;
  padding: .7rem 0 0;
  border-radius: 0;
  background:
    linear-gradient(#5c4518 0 0) 50% 0 / 1px 10px no-repeat,
    linear-gradient(#5c4518 0 0) 0 0 / 1px 5px no-repeat,
    var(--sand);
  color: #3d2d0c;
  text-align: center;
  touch-action: manipulation;
}
.board button:nth-child(5n) { font-weight: 700 }
.board button:hover { background-color: #fbe9c2 }
.board b {
  position: absolute;
  top: 1px;
  right: 0;
  min-width: 1rem;
  border-radius: 1rem;
  background: var(--sea);
  color: white;
  font-size: .7rem;
  line-height: 1rem;
}
