# Asked Once, Answered to All

A broker for a cooking help desk. It merges questions that mean the same, and copies each answer to
everyone who asked.
