ul { margin-top: 0.75rem }
li > button { display: grid; gap: 0; padding-block: 0.375rem; text-align: start }
