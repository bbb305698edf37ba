.entry { white-space: normal; }
