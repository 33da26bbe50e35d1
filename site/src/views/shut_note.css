small { font-weight: 400 }
