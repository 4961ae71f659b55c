# Hotel standards by inheritance

An HTTP service where a hotel group's record types are narrowed by each chain and country.
