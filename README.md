# regrow

Projects when each seed lot's germination will fall below the regeneration threshold, and emails
each curator the lots that are due for regrowing.
