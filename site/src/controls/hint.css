.hint { display: grid }
small { grid-area: 1 / 1 }
.unseen { visibility: hidden }
