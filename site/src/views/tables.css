.tables { display: grid; grid-template-columns: minmax(0, 1fr); align-content: start; padding-top: 0.4rem }
.row { margin-block: 0.6rem 0.3rem }
.rows { --background: var(--panel); --row-background: var(--panel) }

@media screen {
  .rows { max-height: 24rem }
}
