textarea { min-height: 7rem; max-height: 14rem }
.preview { max-height: 16rem; overflow-y: auto }
.preview select { flex: none; width: 8.5rem }
.preview .danger, .preview .warning { color: var(--destructive) }
