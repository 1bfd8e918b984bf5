h2 { font-size: 1.5rem; }
.plan { width: 26rem; max-width: calc(100vw - 1.5rem); }
.fields { display: grid; grid-template-columns: repeat(auto-fit, minmax(9rem, 1fr)); gap: 0.75rem; }
select, input { width: 100%; min-width: 0; background-color: var(--night); text-overflow: ellipsis; }
