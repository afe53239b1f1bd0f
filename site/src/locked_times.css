.lock { margin-top: 0.375rem; font-size: 0.8125rem }

/* A refusal of the earliest time has the same words as its hint. */
div:has(> .field-error) + #start-lock { display: none }
