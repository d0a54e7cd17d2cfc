# families

Grows a fictional population through partnerships, births and deaths under your customs, passing
down names, households and titles.
