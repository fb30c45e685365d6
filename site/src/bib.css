.bib {
  display: inline-block;
  min-width: 2.3em;
  padding: 0.05em 0.35em;
  border-radius: 0.2em;
  background: #fef08a;
  box-shadow: inset 0 0 0 1px #0002;
  color: #111827;
  font-weight: 800;
  font-variant-numeric: tabular-nums;
  line-height: 1.4;
  text-align: center;
}
