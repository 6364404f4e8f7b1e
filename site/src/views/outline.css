.outline { position: absolute; display: grid }
