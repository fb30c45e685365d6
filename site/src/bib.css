.bib {
  display: inline-block;
  min-width: 2.2em;
  padding: 0 0.35em;
  border: 1px solid #c3cad8;
  border-top: 0.25em solid #f97316;
  border-radius: 0.2em;
  background: #fff;
  color: #111827;
  font-weight: 800;
  font-variant-numeric: tabular-nums;
  line-height: 1.4;
  text-align: center;
}
