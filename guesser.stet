// Works out how an uploaded table was written, and reads it.
