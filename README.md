# Chiller Plant Sequencer

A simulated chiller plant, served over Modbus TCP.
