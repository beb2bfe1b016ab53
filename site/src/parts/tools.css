.tools { --gap: 0.15rem; flex-wrap: nowrap }
