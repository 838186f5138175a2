# Crowns by Marriage

A terminal game of dynasties. So far it lists the lands and their laws of inheritance.
