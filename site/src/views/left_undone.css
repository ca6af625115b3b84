.list :is(div, small) { overflow: visible; white-space: normal; }
