.twins { grid-template-rows: 11rem }
