{"sessions":[{"id":1,"solid":"cube","ended":"2027-03-01T09:01:20.000252Z","trials":[{"hint":0,"spans":[{"seen":"amber","ms":6000},{"seen":"blue","ms":2000}]},{"hint":25,"spans":[{"seen":"amber","ms":2000},{"seen":"blue","ms":6000}]},{"hint":-8,"spans":[{"seen":"amber","ms":6000},{"seen":"blue","ms":2000}]},{"hint":30,"spans":[{"seen":"amber","ms":2000},{"seen":"blue","ms":6000}]},{"hint":-4,"spans":[{"seen":"amber","ms":6000},{"seen":"blue","ms":2000}]},{"hint":26,"spans":[{"seen":"amber","ms":2000},{"seen":"blue","ms":6000}]},{"hint":0,"spans":[{"seen":"amber","ms":6000},{"seen":"blue","ms":2000}]},{"hint":22,"spans":[{"seen":"amber","ms":2000},{"seen":"blue","ms":6000}]},{"hint":3,"spans":[{"seen":"amber","ms":6000},{"seen":"blue","ms":2000}]},{"hint":20,"spans":[{"seen":"amber","ms":2000},{"seen":"blue","ms":6000}]}]},{"id":2,"solid":"cube","ended":"2027-03-01T09:02:42.000252Z","trials":[{"hint":0,"spans":[{"seen":"amber","ms":8000}]},{"hint":25,"spans":[{"seen":"amber","ms":8000}]},{"hint":50,"spans":[{"seen":"blue","ms":8000}]},{"hint":20,"spans":[{"seen":"amber","ms":8000}]},{"hint":54,"spans":[{"seen":"blue","ms":8000}]},{"hint":23,"spans":[{"seen":"amber","ms":8000}]},{"hint":50,"spans":[{"seen":"blue","ms":8000}]},{"hint":27,"spans":[{"seen":"amber","ms":8000}]},{"hint":46,"spans":[{"seen":"blue","ms":8000}]},{"hint":29,"spans":[{"seen":"amber","ms":8000}]}]}],"last_id":2}
