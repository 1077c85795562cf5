.crowd { position: relative; height: 48px; margin-top: 2rem }

span {
  position: absolute;
  width: 10px;
  height: 10px;
  margin-left: -5px;
  border: 1.5px solid var(--input);
  border-radius: 50%;
}

span:hover { scale: 1.4 }
.leak { border-color: var(--leak); background: var(--leak); cursor: pointer }

@media (width < 40rem) {
  .crowd { height: 32px }
  span { scale: 0.7 }
}
