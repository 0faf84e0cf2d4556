.finder form { display: flex; flex-flow: row wrap; align-items: end; gap: 0.5rem 0.75rem; max-width: none }
.finder form button { align-self: end }
.finder form p { margin: 0.35rem 0 }
.finder label { width: 7.5rem; margin: 0 }

.search-state { display: flex; flex-wrap: wrap; align-items: center; gap: 0.5rem 0.75rem; min-height: 2.5rem }
.search-state p { margin: 0 }
.search-state progress { flex: 1; width: 6rem; max-width: 16rem }

.candidates { max-width: 52rem }
.candidates .figure { font-weight: 600 }

.tag {
  flex: none;
  width: 3.8rem;
  margin-inline-start: 4px;
  border-radius: 3px;
  background: var(--candidate);
  color: var(--ink);
  font-weight: 700;
  line-height: 1.6rem;
  text-align: center;
}
