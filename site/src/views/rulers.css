text { font-size: 7.5px }
