.stage { grid-area: stage; overflow: clip; }
#stage { position: relative; isolation: isolate; }
