.lock { margin-top: 0.375rem; font-size: 0.8125rem }
