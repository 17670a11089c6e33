.reset {
  display: block;
  width: fit-content;
  margin-top: .3rem;
  padding: .1rem .5rem;
  border-radius: .4rem;
  background: #ffd43b;
  color: #11151c;
  font-size: .8125rem;
}
