.playback { display: flex; align-items: center; gap: 0.75rem; padding-block: 0 }
.playback input { flex: 1 }
