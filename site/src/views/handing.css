ol { margin: 0; }
