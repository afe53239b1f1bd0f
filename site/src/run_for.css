.segmented { width: 100% }
.segmented > button { flex: 1 }
.timing { font-size: 0.8125rem }
