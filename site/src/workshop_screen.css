#prompt { outline: none; scroll-margin-top: 6rem }

.prompt {
  display: grid;
  gap: 0.3rem;
  justify-items: center;
  padding-block: 0.5rem;
  text-align: center;
}

.ending { gap: 1rem; padding-block: 3rem }
.ending h2 { font-size: 1.8rem }
.ending p { max-width: 32rem }
.ending .row, .ending :global(.order-chips) { justify-content: center }
