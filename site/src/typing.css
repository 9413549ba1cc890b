.boxes { display: contents }
