.twins { grid-template-rows: 11rem }
form > small { margin: 0; font-size: 0.8125rem }
