.stage { position: fixed; inset: 0; overflow: hidden; user-select: none; -webkit-user-select: none }
