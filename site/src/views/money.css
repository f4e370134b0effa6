span { white-space: nowrap }
sup { font-size: 0.68em; line-height: 0 }
