.word-forms { display: grid; flex: 1 1 16rem; gap: 0.3rem }
.word-forms small { display: inline }
