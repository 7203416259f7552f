// Turns an excavation's records into an ordered sequence of deposits, known as a Harris matrix.
