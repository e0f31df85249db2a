section { --gap: 0.5rem }
section > button { width: 100% }
