.share-bar {
  display: flex;
  gap: 2px;
  width: 100%;
  height: .3rem;
  border-radius: 1rem;
  overflow: hidden;
}

.share-bar span { background: var(--parent); opacity: .6 }
.share-bar span:last-child { flex: 1 }
