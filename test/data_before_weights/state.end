
3974690014 91526 233 2 4458
