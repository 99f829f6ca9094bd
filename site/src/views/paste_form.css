textarea { min-height: 7rem; max-height: 14rem }
.preview { max-height: 16rem; overflow-y: auto }
.preview li { flex-wrap: wrap }
.preview li > div { flex: 1 1 9rem }
.preview small { white-space: normal }
.preview select { flex: none; width: 8.5rem }
.preview .danger, .preview .warning { color: var(--destructive) }
