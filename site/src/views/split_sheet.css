p { text-align: center; }
